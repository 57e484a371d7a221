// A table's talk, in which every player sees what's said and what's done.
import json { Json }
import ./cards { Color }
import ./showdown { Patter }
import ./words { Message }

// A loop's direction isn't here, since everyone reads this.
pub type Deed =
  | said(Message)
  | started_rope(number: Int)
  | tied(color: Color, patter: Patter)
  | pulled
  | ended_game

pub data Remark { key number: Int, author_id: Text, name: Text, deed: Deed }

// All of a saved remark is meant for every player.
pub Remark is Json
