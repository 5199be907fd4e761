// Lemmas about the room that a level reserves.
part of layout
