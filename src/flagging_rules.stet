// What's proved of the list of findings, in any state that the program can be in.
import ./app { App }
import ./document { Span }
import ./field { Field }
import ./findings { Finding }
import ./hidden
import ./lookalikes
import ./oddities
import ./words

// Whether this character could be flagged in a word that keeps to one alphabet.
spec fn is_suspect(field: Field, chars: [Char], spans: [Span], at: Int) -> Bool {
  chars.get(at) is some(char)
    and (hidden.is_hidden(char)
      or (char == ' ' and field is :account)
      or lookalikes.is_styled(char)
      or oddities.is_sign_among_ordinary(chars, spans, at))
}

// Words that each keep to one alphabet, whichever it is, are listed only for looking like another
// spelling, or for a hidden character, a styled letter, an imitation sign or a space on the
// account.
pub proof fn being_foreign_is_no_reason(app: App, finding: Finding) {
  spec chars = app.texts.pane(finding.place.field).document.chars
  spec span = finding.place.span
  spec spans = words.words(chars)

  require app.report.findings.has(finding)
  require every word in spans {
    if word.start < span.end and span.start < word.end {
      not oddities.mixes_alphabets(chars[word.start..word.end])
    }
  }

  claim finding.twin is not none
    or any at in span.start..span.end { is_suspect(finding.place.field, chars, spans, at) }
}

// A word that mixes alphabets always has a character in the list.
pub proof fn a_mixed_word_is_listed(app: App, field: Field, word: Span) {
  spec chars = app.texts.pane(field).document.chars

  require field != :reply and words.words(chars).has(word)
  require oddities.mixes_alphabets(chars[word.start..word.end])

  claim any at in word.start..word.end { findings.is_listed(app.report.findings, field, at) }
}
