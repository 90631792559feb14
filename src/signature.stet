import json { Json }

// Who did something, and when. `by` is a user's id, or "clerk:" and a clerk's name.
pub data Signature { by: Text, at: Moment }
pub Signature is Json
