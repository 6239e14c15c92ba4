// Sentences that both the page and the exported sheets use.
import ./rules/relations { Verdict }

pub fn evidence(verdict: Verdict) -> Text {
  match verdict.speakers {
    0 => "No speaker gave both"
    1 => "Only one speaker gave both"
    else => "For {verdict.support} of the {verdict.speakers} speakers who gave both"
  }
}
