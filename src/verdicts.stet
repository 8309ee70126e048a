// Whether some words are protected, going by their tags and by who was on the message.
import json { Json }
import ./case_file { Purpose, WithoutCounsel }
import ./roles { Audience }

pub type Verdict = open | protected(Ground) | doubtful(Doubt)

pub type Ground = legal_advice | advice_request

// Why only a lawyer can say whether some words are protected.
pub type Doubt =
  | untagged  // Counsel is on the message, and no reviewer has said what it's for.
  | reviewer_unsure
  | reviewers_disagree
  | no_counsel
  | counsel_only_copied  // Copying a lawyer in doesn't by itself protect a message.
  | outsider_present

pub Ground is Json
pub Doubt is Json

// All that the reviewers have said of one word.
pub data Purposes {
  is_advice: Bool = false,
  is_request: Bool = false,
  is_ordinary: Bool = false,
  is_unsure: Bool = false,
}

pub fn Purposes.add(edit self, purpose: Purpose) {
  match purpose {
    :legal_advice => @is_advice = true
    :advice_request => @is_request = true
    :business | :personal => @is_ordinary = true
    :unsure => @is_unsure = true
  }
}

pub spec fn Ground.purpose(self) -> Purpose {
  if self == :legal_advice { :legal_advice } else { :advice_request }
}

// Whether a reviewer has given this ground.
pub spec fn Purposes.gives(self, ground: Ground) -> Bool {
  if ground == :legal_advice { @is_advice } else { @is_request }
}

pub fn Purposes.is_legal(self) -> Bool { @is_advice or @is_request }

pub fn Purposes.is_empty(self) -> Bool { self == Purposes {} }

// The facts about a message that decide a verdict, worked out once for all its words.
pub data Setting {
  has_counsel: Bool,
  is_to_or_from_counsel: Bool,
  has_outsider: Bool,
  without_counsel: WithoutCounsel,
}

pub fn Setting.of(audience: Audience, without_counsel: WithoutCounsel) -> Setting {
  Setting {
    has_counsel: audience.has(:counsel),
    is_to_or_from_counsel: audience.has_directly(:counsel),
    has_outsider: audience.has(:outsider),
    without_counsel,
  }
}

pub fn Setting.judge(self, purposes: Purposes) -> Verdict {
  if purposes.is_unsure { return :doubtful(:reviewer_unsure) }
  if purposes.is_empty() and @has_counsel { return :doubtful(:untagged) }
  if not purposes.is_legal() { return :open }

  if not @has_counsel {
    return match @without_counsel {
      :review => :doubtful(:no_counsel)
      :produce => :open
    }
  }

  if purposes.is_ordinary { return :doubtful(:reviewers_disagree) }
  if @has_outsider { return :doubtful(:outsider_present) }
  if not @is_to_or_from_counsel { return :doubtful(:counsel_only_copied) }
  :protected(if purposes.is_advice { :legal_advice } else { :advice_request })
}

// Words are protected exactly when the reviewers agree that they're advice or a request for it, and
// they passed to or from counsel with no outsider on the message.
pub proof fn protection_needs_a_ground(
  audience: Audience,
  purposes: Purposes,
  rule: WithoutCounsel,
) {
  claim (Setting.of(audience, rule).judge(purposes) is :protected(_))
    == ((purposes.is_advice or purposes.is_request)
      and not (purposes.is_ordinary or purposes.is_unsure)
      and audience.is_confidential())
}

// What any reviewer called advice or a request for it is never simply let go, unless the case's
// rules say so of a message with no counsel on it.
pub proof fn advice_is_never_let_go(audience: Audience, purposes: Purposes, rule: WithoutCounsel) {
  require purposes.is_advice or purposes.is_request
  require rule == :review or audience.has(:counsel)

  claim Setting.of(audience, rule).judge(purposes) != :open
}
