// A chemist's misses, as counted from their saved answers, and how each change moves those counts.
part of state

pub type Strikes = store.Table<(Text, Int), Strike>

type AnswerKey = (Text, Text, Int)

// A miss that wasn't spared is counted, until its set is struck.
pub type MissKind = counted | struck

pub spec fn is_miss_in(answers: Answers, strikes: Strikes, key: AnswerKey, kind: MissKind) -> Bool {
  saved_answer(answers, (key.0, key.1), key.2) is some(it)
    and it.outcome is :miss
    and not it.is_spared
    and (strikes.row((key.0, key.2)) is not none) == (kind is :struck)
}

pub spec fn misses_in(
  answers: Answers,
  strikes: Strikes,
  run_key: (Text, Text),
  kind: MissKind,
) -> Int {
  opaque

  claim result >= 0

  keys_of(answers)
    .count(key => (key.0, key.1) == run_key and is_miss_in(answers, strikes, key, kind))
}

spec fn keys_of(answers: Answers) -> [AnswerKey] {
  opaque

  claim result.strictly_sorted((a, b) => a < b)
  claim every key: AnswerKey { result.has(key) == (answers.row(key) is not none) }

  answers.entries().map(entry => entry.0)
}

pub spec fn State.is_owed_a_miss(self, run_key: (Text, Text), number: Int) -> Bool {
  is_miss_in(@answers, @strikes, (run_key.0, run_key.1, number), :counted)
}

// ## Lemmas

proof fn counts_one_key_apart(keys: [AnswerKey], key: AnswerKey, f: fn(AnswerKey) -> Bool) {
  require keys.all_distinct(it => it)
  claim keys.count(f) == keys.count(it => it != key and f(it)) + Int(keys.has(key) and f(key))

  if keys.size > 0 { counts_one_key_apart(keys[..keys.size - 1], key, f) }
}

proof fn counts_differ_at_one_key(
  keys: [AnswerKey],
  new_keys: [AnswerKey],
  key: AnswerKey,
  f: fn(AnswerKey) -> Bool,
  new_f: fn(AnswerKey) -> Bool,
) {
  require keys.strictly_sorted((a, b) => a < b) and new_keys.strictly_sorted((a, b) => a < b)
  require every it in keys {
    if it != key and f(it) { new_keys.has(it) and new_f(it) }
  }

  require every it in new_keys {
    if it != key and new_f(it) { keys.has(it) and f(it) }
  }

  claim keys.count(f) - Int(keys.has(key) and f(key))
    == new_keys.count(new_f) - Int(new_keys.has(key) and new_f(key))

  counts_one_key_apart(keys, key, f)
  counts_one_key_apart(new_keys, key, new_f)
  first = keys.filter(it => it != key and f(it))
  second = new_keys.filter(it => it != key and new_f(it))
  prove every it in first { second.has(it) }
  prove every it in second { first.has(it) }
  same_members_sorted(first, second, (a, b) => a < b)
}

// Each change touches just one set, and the counts move by what it does to that one.
proof fn misses_differ_in_one_set(
  answers: Answers,
  strikes: Strikes,
  new_answers: Answers,
  new_strikes: Strikes,
  run_key: (Text, Text),
  number: Int,
  kind: MissKind,
) {
  require every other: Int {
    other == number
      or is_miss_in(answers, strikes, (run_key.0, run_key.1, other), kind)
        == is_miss_in(new_answers, new_strikes, (run_key.0, run_key.1, other), kind)
  }

  spec key = (run_key.0, run_key.1, number)
  claim misses_in(answers, strikes, run_key, kind) - Int(is_miss_in(answers, strikes, key, kind))
    == misses_in(new_answers, new_strikes, run_key, kind)
      - Int(is_miss_in(new_answers, new_strikes, key, kind))

  counts_differ_at_one_key(
    keys_of(answers),
    keys_of(new_answers),
    key,
    it => (it.0, it.1) == run_key and is_miss_in(answers, strikes, it, kind),
    it => (it.0, it.1) == run_key and is_miss_in(new_answers, new_strikes, it, kind),
  )
}

pub proof fn answer_adds_its_miss(
  before: Answers,
  after: Answers,
  strikes: Strikes,
  run_key: (Text, Text),
  number: Int,
  counted_key: (Text, Text),
) {
  require adds_answer(before, after, run_key, number) and strikes.row((run_key.0, number)) is none

  spec added = Int(
    counted_key == run_key and is_miss_in(after, strikes, (run_key.0, run_key.1, number), :counted)
  )
  claim misses_in(after, strikes, counted_key, :struck)
    == misses_in(before, strikes, counted_key, :struck)
  claim misses_in(after, strikes, counted_key, :counted)
    == misses_in(before, strikes, counted_key, :counted) + added

  misses_differ_in_one_set(before, strikes, after, strikes, counted_key, number, :struck)
  misses_differ_in_one_set(before, strikes, after, strikes, counted_key, number, :counted)
}

// A strike moves the miss in its set, if the chemist has one, from one count to the other.
pub proof fn strike_moves_its_miss(
  answers: Answers,
  before: Strikes,
  after: Strikes,
  set_key: (Text, Int),
  run_key: (Text, Text),
) {
  require after.differs_only_at(before, set_key)
  require before.row(set_key) is none and after.row(set_key) is not none

  spec key = (run_key.0, run_key.1, set_key.1)
  spec moved = Int(run_key.0 == set_key.0 and is_miss_in(answers, before, key, :counted))
  claim misses_in(answers, after, run_key, :struck)
    == misses_in(answers, before, run_key, :struck) + moved
  claim misses_in(answers, after, run_key, :counted)
    == misses_in(answers, before, run_key, :counted) - moved

  misses_differ_in_one_set(answers, before, answers, after, run_key, set_key.1, :struck)
  misses_differ_in_one_set(answers, before, answers, after, run_key, set_key.1, :counted)
}
