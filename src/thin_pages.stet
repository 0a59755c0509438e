// Keeps the pages of one track that later uploads have thinned out. Those have few readings for the
// rows that it took to find them, so they're costly to read again, and many of them fit in one.
import ./guarantees { Places }
import ./reading { last_second, Second }
import ./state { Page }

data Kept { from: Second, page: Page }

fn Kept.until(self) -> Int { @page.next else last_second + 1 }

pub type ThinPages { kept: List<Kept> = [] }

pub fn ThinPages.new() -> ThinPages {
  claim every track: Places { result.is_true_to(track) }

  ThinPages {}
}

pub spec fn ThinPages.is_true_to(self, track: Places) -> Bool {
  opaque

  every each in @kept { guarantees.is_page_of(each.page, track, each.from) }
}

pub fn ThinPages.size(self) -> Size { @kept.size }

pub fn ThinPages.get(self, from: Second) -> Page? {
  claim every track: Places {
    if @is_true_to(track) and result is some(page) { guarantees.is_page_of(page, track, from) }
  }

  Kept { page, .. } = try @kept.first_where(each => each.from <= from < each.until())
  Page { readings: page.readings.filter(each => each.time >= from), next: page.next }
}

// A full page has `page_size` readings. Without `may_grow`, a thin one is only kept if it fits on
// the end of another.
pub fn ThinPages.offer(edit self, from: Second, page: Page, page_size: Size, may_grow: Bool) {
  claim every track: Places {
    if (old self).is_true_to(track) and guarantees.is_page_of(page, track, from) {
      @is_true_to(track)
    }
  }

  if page.readings.size > page_size / 2 { return }

  room = page_size - page.readings.size
  if @kept.find_where(each => each.until() == from and each.page.readings.size <= room) is some(i) {
    edit joined = @kept[i].page
    joined.readings.extend(page.readings)
    joined.readings.shrink_to_fit()
    joined.next = page.next
  } else if may_grow {
    @kept.push(Kept { from, page })
  }
}

pub fn ThinPages.forget_before(edit self, time: Int) {
  claim every track: Places {
    if (old self).is_true_to(track) { @is_true_to(track) }
  }

  @kept.retain(each => each.until() > time)
}
