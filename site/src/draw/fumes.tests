test "fumes stay near their slot, and are as thick as it is busy" (kind: Kind, tenths: u16) {
  slot = Slot { at: vec2(20, 9), heading: vec2(1, 0), kind, color: steam, activity: 0.5 }
  puffs = puffs_from(slot, F32(tenths) / 10)
  expect puffs.all(puff => (puff.at - slot.at).length() < 4.7 and puff.opacity <= 0.5)
  expect puffs.any(puff => puff.opacity > 0.05)
}
