import ./samples { english_to_german, sentence }

fn old_pair(source: [Token], target: [Token]) -> OldPair {
  OldPair(source, target, english_to_german)
}

// How many counterparts an English value has in a German target.
fn counterparts(value: Str, target: Str) -> Int {
  (source, tokens) = (sentence(value), sentence(target))
  old_pair(source, tokens).count_counterparts(source[0])
}

test counterparts {
  "1,250.50", "1.250,50"          => 1
  "1,250.50", "1250,50"           => 1
  "1,250.50", "1.250,5"           => 0
  "7", "007"                      => 0
  "+7", "7"                       => 0
  "-0", "0"                       => 0
  "3.2", "3.2"                    => 1
  "10:30", "10:30"                => 1
  "1,500", "1,500"                => 0
  "1,05", "1,05"                  => 0
  "2.5", "2,5 ( 2.5 )"            => 2
  "2.5", "@2,5 @2.5"              => 0
  "@1,500", "@1,500 @1.500 1.500" => 1
}

test "a counterpart is found by what it reads as, and by its text if there are no formats" {
  (source, target) = (sentence("1,500 1.500"), sentence("1.500 1,500"))
  expect old_pair(source, target).find_counterpart(source[0]) == 0
  expect OldPair(source, target, none).find_counterpart(source[0]) == 1
}

test "a source repeats a number if another has the same text or reads alike" {
  source = sentence("1,000 1000 1.000 01000 4.1.2 4.1.2 @1000")
  expect source.map(value => old_pair(source, []).count_in_source(value)) == [2, 2, 1, 1, 2, 2, 1]
}

fn is_converted(source: Str, target: Str) -> Bool {
  old_pair(sentence(source), sentence(target)).has_converted_numbers()
}

test is_converted {
  "1,250.50 in 3.2", "1.250,50 in 3.2" => false
  "1,500 g", "1,500 g"                 => true
  "2.5 cm", "2,5 cm ( 25 mm )"         => true
  "at 10:30", "um 10.30"               => true
}
