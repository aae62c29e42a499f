// A whole farm, as the text that goes in a link. It's JSON, so one that's cut short can't be read.
import codec
import json
import ./design { Design, Draft, Limit }

pub type Contents = farm(Design) | outside(Limit) | unreadable

pub fn write(design: Design) -> Text { codec.base64_url(json.encode<Draft>(design)) }

pub fn read(code: Str) -> Contents {
  bytes = codec.from_base64(code) else return :unreadable
  text = bytes.utf8() else return :unreadable
  draft = json.try_decode<Draft>(text) else return :unreadable
  if draft.broken_limit() is some(limit) { :outside(limit) } else { :farm(draft) }
}

// A link holds exactly the farm that was shared.
pub proof fn reads_back(design: Design) { claim read(write(design)) == :farm(design) }
