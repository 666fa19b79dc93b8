// What a journal knows of its base, the page file that it was started for: its size, its stamp and
// each page's checksum.
part of journal

pub fn Journal.base_pages(self) -> PageId { @head.base_pages }

// Whether a file is the page file that a journal was started for, from the least likely up.
pub type Fit = wrong_size | wrong_stamp | possible | certain

pub fn Journal.fit(self, pages: io.File) -> Fit {
  // Only an unfinished checkpoint makes the page file longer than its journal expects.
  if not (@base_pages() * block.size <= pages.size() <= @page_count() * block.size) {
    return :wrong_size
  }

  // A checkpoint changes the stamp first, so the stamp also shows if a seal was lost after that.
  if @is_sealed and @next_salt is none { return :possible }
  stamp = block.read(pages, 0)?.stamp() else return :possible
  if stamp == @head.salt or stamp == @next_salt { :certain } else { :wrong_stamp }
}

fn Head.checksum_groups(self) -> Size {
  if @format.has_page_checksums { group_count(@base_pages) } else { 0 }
}

fn Journal.read_base_checksums(edit self, group: Size) {
  is_read = block.read(@file, checksums_slot + group) is some(found)
    and @base_checksums.read_group(group, @head.salt, found)
  if not is_read {
    fail Damaged { problem: "{@file.name} doesn't say which versions its pages should have" }
  }
}

pub fn Journal.load_base_checksums(edit self) {
  for group in 0..@head.checksum_groups() {
    if not @base_checksums.has_group(group) { @read_base_checksums(group) }
  }
}

// The checksum that this page should have in the page file.
pub fn Journal.base_checksum(edit self, id: PageId) -> u32? {
  claim if succeeds { (result is not none) == @format().has_page_checksums }

  if not @format().has_page_checksums { return none }
  if not @base_checksums.has_group(group_of(id)) { @read_base_checksums(group_of(id)) }
  @base_checksums.get(id)
}

// The checksums that the page file will have once this journal's pages are copied there, with this
// stamp. This journal is about to be replaced, so it gives up its own to make them, which spares a
// large store a copy of them all. If it's asked for one after that, it reads its file again.
pub fn Journal.take_next_checksums(edit self, salt: Int) -> PageChecksums? {
  claim if succeeds { (result is not none) == @format().has_page_checksums }

  if not @format().has_page_checksums { return none }
  @load_base_checksums()
  var next = replace(edit @base_checksums, PageChecksums()), from_page = 1
  next.set(0, @first_page().with_stamp(salt).checksum())
  while @slots.next(from_page) is some((id, slot)) {
    next.set(id, @checksum_in(slot))
    from_page = id + 1
  }

  next
}
