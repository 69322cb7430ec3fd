// Overwrites the mask of a slot's group, behind the back of the runs and the summary.
pub fn forge_mask(edit slots: Slots, slot: Int, mask: u64) {
  slots.region.store_le64(slots.mask_at(slot), mask)
}
