// Times lookups in a memory of made-up sentences. Its argument is the number of pairs.

import random
import transmem { Context, Memory, Pair, Token }

const lookups = 50
const vocabulary_size = 30_000.0

// As in real text, a few words are very common and most are rare.
fn random_token(edit rng: random.Rng) -> Token {
  if rng.below(12) == 0 { return transmem.number("{rng.below(1000)}") }
  transmem.word("w{vocabulary_size.pow(rng.float()).to_fixed(0)}")
}

fn random_sentence(edit rng: random.Rng) -> List<Token> {
  size = 5 + rng.below(26)
  List.filled_by(size, _ => random_token(edit rng))
}

fn main() {
  [argument] = Env.args() else fail Usage {}
  count = argument.to_int() else fail Usage {}
  if count < lookups { fail Usage {} }

  var rng = random.new(1), memory = Memory.new(), edited = List<List<Token>>()
  var before = List<Token>(), source = random_sentence(edit rng)
  start = Clock.monotonic()
  for _ in 0..count {
    after = random_sentence(edit rng)
    memory.add(Pair { source: copy source, target: source.reversed() }, Context { before, after })
    if edited.size < lookups { edited.push(source + [transmem.word("please")]) }
    (before, source) = (source, after)
  }

  Console.print("stored {memory.size()} pairs in {Clock.monotonic() - start}")
  for min_score in [70, 50, 0] { time_lookups(memory, edited, min_score, ignore_case: false) }

  Console.print("in capitals, ignoring case")
  capitals =
    edited.map(sentence => sentence.map(token => Token { ..token, text: token.text.upper_ascii() }))
  for min_score in [70, 50, 0] { time_lookups(memory, capitals, min_score, ignore_case: true) }
}

fn time_lookups(
  memory: Memory,
  sentences: [List<Token>],
  min_score: transmem.Score,
  ignore_case: Bool,
) {
  start = Clock.monotonic()
  found = sentences.sum(
    sentence => memory.suggest(sentence, min_score: min_score, ignore_case: ignore_case).size
  )
  each_took = (Clock.monotonic() - start) / sentences.size
  Console.print("from a score of {min_score}: {each_took} a lookup, {found} suggestions")
}

data Usage {}

Usage is Shown {
  fn text(self) -> Text {
    "give the number of pairs to store, which is at least {lookups}"
  }
}
