// The analyst's own code for a refusal in the data files, which mustn't be taken for anything else.
import ./numbers

pub type Code = Text
  where is_one_word(it), "has to be one word, with no spaces or control characters",
    not it.is_empty(), "can't be empty, or a refusal would be taken for a blank",
    not numbers.read_alike(it, "0"), "can't be zero, or a refusal would be taken for that answer",
    it != "#unsettled", "can't be #unsettled, which marks an answer that's still in dispute"

// Bytes that aren't UTF-8 are unsafe to print too. They couldn't be written as they were given.
fn is_one_word(text: Str) -> Bool {
  not text.chars.any(character => character.is_space() or character.is_unsafe_to_print())
}
