// Facts that the proofs about pins and about filling share.

import ./page { Placement }
import ./promises { fits, is_legal }
import ./request { Request }

pub proof fn placing_keeps_it_legal(
  request: Request,
  slots: [Placement?],
  slot: Size,
  placed: Placement,
) {
  require is_legal(request, slots), slot < slots.size, slots[slot] is none
  require placed.article < request.articles.size
  require fits(request, slots, request.articles[placed.article])
  claim is_legal(request, slots.with_item_at(slot, placed))
}
