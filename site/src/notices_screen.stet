// What other people have done to this person's claims and plants.
import widgets/relative_time { RelativeTime }
import ../../src/notices { Notice }
import ./shell { Shell }

view NoticesScreen() at "/notices" in Shell {
  live received = await Server.notices.mine()
  live unread_count = await Server.notices.unread_count()
  live unread = @received.filter(notice => not notice.is_read).map(notice => notice.id)
  live waiting = @unread_count - @unread.size

  <title>"Notices"</title>
  <header>
    <h1>"Notices"</h1>
    if not @unread.is_empty() {
      <button on.click={await Server.notices.mark_read(@unread)}>
        if @waiting > 0 { "Mark these as read" } else { "Mark all as read" }
      </button>
    }
  </header>
  if @waiting > 0 {
    <p class="muted">"Once these are read, you'll see the {@waiting.with_commas()} before them."</p>
  }
  if @received.is_empty() {
    <p class="empty">"There's nothing yet. You'll hear here when someone's change affects you."</p>
  }
  <ul class="list notices">
    for notice in @received { <NoticeRow notice={notice}/> }
  </ul>
}

view NoticeRow(notice: Notice) {
  <li>
    <div>
      <a class="latin" href="/plants/{notice.plant_id}">{notice.plant_name}</a>
      <p class="prose">{notice.text}</p>
      <small><RelativeTime at={notice.at} is_past={true}/></small>
    </div>
    if not notice.is_read {
      <span class="badge {if notice.is_urgent { "danger" } else { "primary" }}">"New"</span>
    }
  </li>
}
