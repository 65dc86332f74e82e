// What has been said and done about a proposal, and a form to add to it.
import avatar { Avatar }
import locale
import uploads
import extra/zoomable { Zoomable }
import widgets/dialog
import ../../../share/words { isolated }
import ../../../src/conversation { TimelineItem }
import ../formats { usd }

pub view Conversation(id: Text, may_write: Bool) {
  live timeline = Server.conversation.timeline(id)

  <section class="stack conversation screen-only">
    <h2>"Messages and history"</h2>
    <ol class="timeline">
      for i, item in @timeline else [] key i { <Happening id={id} item={item}/> }
    </ol>
    if may_write { <MessageForm id={id}/> }
  </section>
}

view MessageForm(id: Text) {
  var has_photo = false
  var removals = 0  // A file field is emptied by giving it a new key.

  <form
    on.submit={
      await Server.conversation.write(id, form)
      form.reset()
      @has_photo = false
    }
  >
    <div><label>"Your message" <textarea name="text"></textarea></label></div>
    <div>
      <label>
        "Add a photo"
        <input
          key={@removals}
          type="file"
          name="photo"
          accept="image/jpeg,image/png,image/webp"
          on.change={@has_photo = true}
        />
      </label>
    </div>
    for file in uploads.sending key file.name {
      <progress aria-label={file.name} value={file.bytes_sent} max={file.size}></progress>
    }
    <div class="row">
      <button>"Send"</button>
      if @has_photo {
        <button
          type="button"
          class="ghost"
          on.click={
            @has_photo = false
            @removals += 1
          }
        >
          "Remove the photo"
        </button>
      }
    </div>
  </form>
}

view Happening(id: Text, item: TimelineItem) {
  live when = locale.date_time(item.at)

  if item.event is :wrote(number, text, has_photo) {
    <li class="note">
      <Avatar name={item.who}/>
      <div class="bubble">
        <small class="muted">"{isolated(item.who)} · {@when}"</small>
        if not text.is_blank() { <p class="typed">{text}</p> }
        if has_photo { <Photo id={id} number={number} caption={text}/> }
      </div>
    </li>
  } else {
    <li class="milestone">
      <span>
        "{isolated(item.who)} "
        match item.event {
          :issued(number) => {
            "issued " <a href="/proposals/{id}/versions/{number}">"version {number}"</a>
          }
          :accepted(number, total) => <strong>"accepted version {number} for {usd(total)}"</strong>
          :declined(number) => "declined version {number}"
          :extended(number, until) => {
            "gave more time for version {number}, until {locale.date_time(until)}"
          }
          :withdrawn(number) => "withdrew version {number}"
          :taken_back => "took this proposal back"
          :marked(option) => "marked “{isolated(option)}” as started"
          :unmarked(option) => "marked “{isolated(option)}” as not started"
          :finished => <strong>"finished the job"</strong>
          :reopened => "reopened the job"
          :recorded(direction, amount) => "recorded a {direction.name} of {usd(amount)}"
          :voided(direction, amount) => "voided a {direction.name} of {usd(amount)}"
          :wrote(_, _, _) => {}
        }
      </span>
      <small class="muted">{@when}</small>
    </li>
  }
}

// The photos that have been sent since a moment, which likely show why there's a revision.
pub view RecentPhotos(id: Text, since: Moment) {
  live timeline = Server.conversation.timeline(id)

  <div class="row photos">
    for i, item in @timeline else [] key i {
      if item.at >= since and item.event is :wrote(number, text, true) {
        <Photo id={id} number={number} caption={text}/>
      }
    }
  </div>
}

view Photo(id: Text, number: Int, caption: Text) {
  var is_open = false
  live description: Text = if caption.is_blank() { "A photo" } else { caption }

  <button
    type="button"
    class="plain thumbnail"
    aria-label="Enlarge photo {number + 1}"
    on.click={@is_open = true}
  >
    <img src="/photos/{id}/{number}" alt={@description} loading="lazy"/>
  </button>
  if @is_open {
    <dialog.Dialog class="wide-dialog" aria-label="Photo" on.close={@is_open = false}>
      <div class="stack">
        <Zoomable label="Photo"><img src="/photos/{id}/{number}" alt={@description}/></Zoomable>
        <div class="row">
          <p>{caption}</p><button class="end" on.click={@is_open = false}>"Close"</button>
        </div>
      </div>
    </dialog.Dialog>
  }
}
