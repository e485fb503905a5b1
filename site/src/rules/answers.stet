// The words that stand for a reply, or for whether a household takes the bus, in capitals or not.
import ./guests { Reply }

// The grid's cells take every word. A pasted list takes all but "u", which it refuses. The first
// word for each meaning is the one that a cell offers as a choice.
pub table Answer | word: Str | meaning: Reply | is_read_in_lists: Bool {
  yes            | "Yes"     | Reply.yes      | true
  y              | "y"       | Reply.yes      | true
  no             | "No"      | Reply.no       | true
  n              | "n"       | Reply.no       | true
  unknown        | "Unknown" | Reply.unknown  | true
  u              | "u"       | Reply.unknown  | false
  question_mark  | "?"       | Reply.unknown  | true
}

pub const for_reply: List<Answer> = Answer.all

// A household either rides or doesn't.
pub const for_shuttle = for_reply.filter(answer => answer.meaning != :unknown)

// What a cell of a pasted list means, if it's one of these answers.
pub fn read_in_list(cell: Str, allowed: [Answer]) -> Reply? {
  allowed.first_where(it => it.is_read_in_lists and it.word.equals_no_case_ascii(cell))?.meaning
}

expect ["YES", "y", "nO", "N", "unknown", "?", "u", "ye"].map(it => read_in_list(it, for_reply))
  == [:yes, :yes, :no, :no, :unknown, :unknown, none, none]
