// Why a command that was well formed couldn't be carried out.
pub type Refusal =
  | no_name
  | no_such_entry
  | no_such_position
  | queue_full
  | queue_empty
  | not_playing
  | no_such_version
