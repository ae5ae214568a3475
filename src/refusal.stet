// Why a command wasn't carried out, in words for the player who sent it. It changed nothing.
pub data Refusal { reason: Text }

pub fn refusal(reason: Str) -> Refusal { Refusal { reason } }
