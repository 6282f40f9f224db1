// The key that a trial is saved under, which has one of two forms. Only this file knows them.
// - A new key has the trial's number and a hash of it, as in "7-04c1…". Two tabs can give one
//   number at the same moment, and the hash keeps either trial from being saved over the other. A
//   trial keeps this key if it then takes a higher number.
// - An old key is the bare number, as in "7". None is made now, but students still have them.
import fnv
import json
import ./trial { Trial }

type Form = hashed(Size) | bare(Size)

pub fn of(trial: Trial) -> Text {
  "{trial.number}-{fnv.hash_64(json.encode(trial).bytes).hex(16)}"
}

fn form_of(key: Str) -> Form? {
  (digits, hash) = key.cut('-')
  number = try Size.of(try digits.to_int())
  if hash is none { :bare(number) } else { :hashed(number) }
}

// The number that a key's trial was first given.
pub fn first_number(key: Str) -> Size? {
  match try form_of(key) {
    :hashed(number) | :bare(number) => number
  }
}

// Whether a trial that's saved under this key can have this number.
pub fn allows(key: Str, number: Size) -> Bool {
  match form_of(key) else return false {
    :hashed(first) => first <= number
    :bare(_) => key == "{number}"
  }
}

// Of two trials with one number, the one whose key has the lower rank keeps it, in every tab. A
// bare key is shorter than any hashed one, so it always wins, as it must to go on being allowed.
pub fn tie_rank(key: Str) -> (Size, Str) { (key.size, key) }
