// Why a request was refused. A client is sent the case's name, and README.md explains each.
pub type Refusal =
  | unknown_command
  | bad_arguments  // There are too many or too few, or one isn't a number in its range.
  | too_large      // The request has too many bytes.
  | no_song
  | no_such_fader
  | past_end          // A frame is beyond the end of the song.
  | out_of_order      // The frames in a request don't rise.
  | passed            // The song position is already beyond that frame.
  | recording         // A finger or a press has landed, and its pass hasn't been stopped.
  | already_touched   // Another finger has that slider, or another press that switch, meanwhile.
  | too_many_fingers  // Presses count too.
  | too_far           // A fader was pushed further past an end stop than a Setting can hold.
  | nothing_to_undo
  | not_a_master
  | already_grouped  // A fader is in another group.
  | riding           // Groups can't change while a ride or a cutgroup is scripted.
