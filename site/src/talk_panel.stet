// What has been said and done at a table, and a field to say more.
import icons { Icon }
import ../../share/naming { name_or_you }
import ../../share/remarks { Remark }
import ../../src/talk

pub view TalkPanel(code: Text, my_id: Str, edit is_typing: Bool) {
  live remarks = Server.talk.remarks_at(code)
  var sent_count = 0
  var has_focus = false
  var has_draft = false

  // Typing outlasts the focus by a moment, so that the page doesn't scroll under a tap on Send.
  task follow_typing {
    restart on @has_focus, @has_draft

    if not (@has_focus and @has_draft) { await sleep(500ms) }
    @is_typing = @has_focus and @has_draft
  }

  <aside class="card talk">
    <h2>"Table talk"</h2>
    <div class="remarks" role="log" aria-label="Table talk" tabindex="0" follow={@sent_count}>
      if @remarks is some(all) {
        if all.is_empty() { <p class="muted">"Nobody has said anything yet."</p> }
        for remark in all {
          <RemarkLine remark={remark} is_mine={remark.author_id == my_id}/>
        }
      }
    </div>
    <form
      on.focusin={@has_focus = true}
      on.focusout={@has_focus = false}
      on.submit={
        await Server.talk.say(code, form)
        form.reset()
        @has_draft = false
        @sent_count += 1
      }
    >
      <div>
        <input
          name="message"
          aria-label="Message"
          placeholder="Say anything"
          maxlength="200"
          autocomplete="off"
          on.input={@has_draft = not value.is_empty()}
        />
      </div>
      <button class="icon" aria-label="Send"><Icon name={icons.send}/></button>
    </form>
  </aside>
}

view RemarkLine(remark: Remark, is_mine: Bool) {
  live name = name_or_you(remark.name, is_mine)

  match remark.deed {
    :said(message) => <p class="remark message" class.mine={is_mine}><b>"{@name}: "</b>{message}</p>
    :started_rope(number) => <p class="remark divider">"Rope {number}"</p>
    :pulled => <p class="remark"><b>{@name}</b>" pulled the rope."</p>
    :ended_game => <p class="remark"><b>{@name}</b>" ended the game."</p>
    :tied(color, patter) => <p class="remark">
      <b>{@name}</b>
      " tied "
      <b class={color.name}>{color.name}</b>
      if patter.direction is some(said) { " and said “{said.name}”." } else { "." }
      if not patter.words.is_blank() { " " <q>{patter.words}</q> }
    </p>
  }
}
