// Entries for tests to put in a notebook.
import ./chart { Harbor }
import ./facts { Company, Fact, Whereabouts }
import ./notebook { Entry }
import ./times { Minute, Span }

// Returns your answer to a question. With no `until`, it's about just the one minute.
pub fn said(
  whereabouts: Whereabouts,
  from: Minute,
  until: Minute? = none,
  setting: Text? = none,
  question: Int = 1,
) -> Entry {
  span = Span { from, until: until else from }
  Entry { source: :answer(question), fact: Fact { span, whereabouts }, setting }
}

// Returns an answer that puts you in this harbor.
pub fn stay(
  harbor: Harbor,
  from: Minute,
  until: Minute? = none,
  names: [Text] = [],
  question: Int = 1,
) -> Entry {
  said(:ashore(harbor, Company { names }), from, until, question: question)
}
