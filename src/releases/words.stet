// What each word in a release means. The words are in lower case here.
part of releases

type Role =
  | preview          // It's older than the release itself, as in 2008 RC1.
  | shipped          // It names the release itself, as in 2008 RTM.
  | numbered_update  // It's an update if it has a number, as in 2008 SP2.
  | plain_update     // It's an update by itself, as in 22.04 LTS.
  | reissue          // With a number, it's a newer release, as in 2008 R2.
  | variant          // It's another release, as in 10 LTSC.
  | unknown

table role_of(word: Str) -> Role {
  "alpha" or "beta" or "preview" or "rc" => :preview
  "ga" or "rtm"                          => :shipped
  "build" or "cu" or "fp" or "patch" or "sp" or "sr" or "u" or "update" => :numbered_update
  "lts"                                  => :plain_update
  "r" or "release"                       => :reissue
  "cc" or "cs" or "esr" or "ltsb" or "ltsc" or "se" or "vp" => :variant
  else                                   => :unknown
}

// The digits after such a word are its own, even in SP12H2.
fn takes_number(word: Str) -> Bool { role_of(word) is :numbered_update | :reissue }

// Before a number, these words have two spellings, as in 8u202 and 8 Update 202.
table usual_spelling(word: Str) -> Str {
  "u"       => "update"
  "release" => "r"
  else      => word
}

// A letter such as the c of 19c or U3c. The x of 8.x is a wildcard.
fn is_lone_letter(word: Str) -> Bool { word.size == 1 and word != "x" }
