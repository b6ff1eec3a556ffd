part of closing

proof fn clearance_is_enough(
  archive: Archive,
  id: GraveId,
  grave: Grave,
  found: Finding,
  papers: [Paper],
  today: Date,
) {
  require found.inquiry.is_sound(archive, archive.opening(id, grave)) and archive.conflict is none
  require consent.is_clear(archive.register, grave, found, papers, today)
  claim has_consent(archive, id, grave, papers, today)

  finding.misses_no_holder(archive, id, grave, found)
  prove every it in found.inquiry.readings { it.trail.end.holders.has(it.trail.end.holders[0]) }
}
