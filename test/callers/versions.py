"""The earlier versions of the package that Stet tells apart when it checks a caller's saved types.

When a ticket adds a file to saved/, add the version that the ticket ends with.
"""

from dataclasses import dataclass


@dataclass(frozen=True)
class Version:
    name: str
    commit: str
    has_formats: bool
    works_in_store: bool = True
    # Whether a caller's type that holds a memory has to say which use its `is Bytes` is for.
    needs_named_use: bool = False


# The first that could save a memory, as a list of entries.
FIRST_SAVING = Version("first_saving", "34728cc", has_formats=False)

# It keeps a sketch of each source, so other code rebuilds a memory from the same list.
SKETCHES = Version("sketches", "da26b71", has_formats=False)

# A sketch has claims, which Stet counts among the things that saved data has to pass.
PROVED_SKETCHES = Version("proved_sketches", "c6e78ee", has_formats=False)

# The last without formats. A memory has claims on its contexts and their dates.
BEFORE_FORMATS = Version("before_formats", "979f19b", has_formats=False)

# It saves formats, with a handwritten reader of bytes. No program with a store builds with that.
FIRST_FORMATS = Version("first_formats", "69c30d2", has_formats=True, works_in_store=False)

# It saves the same, but sketches a source by its folded words, so that a lookup can ignore case.
IGNORING_CASE = Version("ignoring_case", "94ef590", has_formats=True, works_in_store=False)

# A store has a form of its own, and JSON is read by hand too.
STORE_FORM = Version("store_form", "edd3703", has_formats=True, needs_named_use=True)

VERSIONS = [
    FIRST_SAVING,
    SKETCHES,
    PROVED_SKETCHES,
    BEFORE_FORMATS,
    FIRST_FORMATS,
    IGNORING_CASE,
    STORE_FORM,
]
