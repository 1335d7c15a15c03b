// Whether the page knows that it's out of date.
import notices { Notice, Notices }
import ../../src/today { Today }

fn says_out_of_date(notice: Notice) -> Bool { notice.kind is :out_of_date | :saved_but_out_of_date }

live has_notice = notices.all.any(says_out_of_date)

// A notice also goes when it's dismissed, so only `catch_up` ends this.
var has_had_notice = false

pub live is_behind = @has_notice or @has_had_notice
pub live may_have_caught_up = @has_had_notice and not @has_notice

task remember_notice {
  run while @has_notice

  @has_had_notice = true
}

// Waits until the server says just what's shown.
pub fn catch_up(home_id: Text, shown: Today) {
  loop {
    latest: Today? = await Server.today.summary(home_id) catch _ { none }
    if latest == shown { break }
    if latest is not none { Server.refresh() }
    await sleep(2s)
  }

  @has_had_notice = false
}

// These have no Dismiss, since they say why a screen may be wrong.
pub view OutOfDateNotices() {
  <Notices status class="alert warning">
    view show(notice) {
      if says_out_of_date(notice) { {notice.text} }
    }
  </Notices>
}
