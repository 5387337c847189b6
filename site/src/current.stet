// The piece that's open. Each tab has its own, which outlasts a reload.
import storage
import ./store

live slot = storage.slot<Int?>("open", none, area: :session, shows_notice: false)

// The piece that was last opened. It may just have been removed, and the first then stands in.
pub live opened_id = @slot.value

pub live piece =
  store.service.pieces.first_where(it => @opened_id == it.id) else store.service.pieces[0]

pub live plan = store.service.plan_of(@piece)

// A piece that's open for want of any other stays open, even if another tab moves it.
task keep_it_open {
  restart on @piece.id, @opened_id

  if @opened_id != @piece.id { open(@piece.id) }
}

pub fn open(piece_id: Int?) { @slot.set(piece_id) }
