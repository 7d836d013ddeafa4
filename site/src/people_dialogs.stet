// The forms that open from the People screen.
import editing { Draft }
import widgets/dialog
import ../../share/allowance { Allowance }
import ../../src/people { Person }
import ../../src/roles { Role }
import ./layout { Field }
import ./written { Written }

pub view InviteDialog(is_admin: Bool, on.close) {
  <dialog.Dialog aria-label="Invitation" on.close={on.close()}>
    <form
      on.submit={
        await Server.people.invite(form)
        form.reset()
        on.close()
      }
    >
      <h2>"Send an invitation"</h2>
      <Field label="Their name" name="name" required autocomplete="off"/>
      <Field label="Their email" name="email" type="email" required autocomplete="off"/>
      <label>
        "Their role"
        <select name="role">
          for role in Role.all.filter(it => is_admin or it is :customer) key role {
            <option value={role}>{role.name}</option>
          }
        </select>
      </label>
      if is_admin {
        <p class="muted">"An admin can demote or disable any other admin, including you."</p>
      }
      <footer>
        <button type="button" on.click={on.close()}>"Cancel"</button>
        <button class="primary">"Invite"</button>
      </footer>
    </form>
  </dialog.Dialog>
}

pub view AllowanceDialog(person: Person, allowance: Allowance, on.close) {
  var draft = Draft.of(allowance)

  <dialog.Dialog aria-label="Allowance" on.close={on.close()}>
    <form
      edits={edit @draft}
      key={person.id}
      on.submit={
        await Server.people.set_allowance(person.id, form)
        on.close()
      }
    >
      <h2><Written text={person.name}/> "'s allowance"</h2>
      <Field label="Votes in all" type="number" value={edit @draft} required/>
      <p class="muted">"They've placed {person.placed else 0}, so it can't be less than that."</p>
      <footer>
        <button type="button" on.click={on.close()}>"Cancel"</button>
        <button class="primary">"Save"</button>
      </footer>
    </form>
  </dialog.Dialog>
}

pub view EveryonesAllowanceDialog(everyone: List<Person>, allowance: Allowance, on.close) {
  var draft = Draft.of(allowance)
  live customer_count = everyone.count(person => person.role is :customer)

  <dialog.Dialog aria-label="Everyone's allowance" on.close={on.close()}>
    <form
      edits={edit @draft}
      key="everyone"
      on.submit={
        await Server.people.set_everyones_allowance(form)
        on.close()
      }
    >
      <h2>"Everyone's allowance"</h2>
      <Field label="Votes each, from 0 to 100" type="number" value={edit @draft} required/>
      <p class="muted">
        "The board has {@customer_count.with_noun("customer", "customers")}, counting any who are "
        "invited or disabled. This replaces allowances that were set by hand, and new customers "
        "will start with it."
      </p>
      if @draft.value() is some(typed) {
        over = everyone.count(person => person.placed is some(placed) and placed > typed)
        if over > 0 {
          <p class="alert warning" role="status">
            "{over.with_noun("customer has", "customers have")} placed more than {typed}. They'll "
            "keep their votes, with an allowance of just what they've placed."
          </p>
        }
      }
      <footer>
        <button type="button" on.click={on.close()}>"Cancel"</button>
        <button class="primary">"Save"</button>
      </footer>
    </form>
  </dialog.Dialog>
}
