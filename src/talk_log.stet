// How a table's talk is stored. These functions aren't handed a game or a player, so they have no
// secret to let into it.
part of state

// Older remarks are dropped.
const remarks_kept = 150

type Talk = store.Table<(Text, Int), Remark>

fn add_remark(edit remarks: Talk, code: Str, author_id: Str, name: Str, deed: Deed) {
  number = (remarks.all().under(code).reversed().limit(1).values().first()?.number else 0) + 1
  remarks.put((code, number), Remark { number, author_id, name, deed })
  remarks.remove((code, number - remarks_kept))
}

fn clear_talk(edit remarks: Talk, code: Str) {
  for key in remarks.all().under(code).keys() { remarks.remove(key) }
}
