// Where a grant's pages are now, and how it was first written, for the register and the desk.
import locale
import ../../share/foliation { label_all }
import ../../src/granting { ShownGrant }

pub view GrantRecord(grant: ShownGrant) {
  <div class="grant">
    <p class="row">
      <span class="grant-ranges" class.ended={grant.status is not :in_force}>
        {label_all(grant.ranges)}
      </span>
      if grant.revoked is some(act) {
        <span class="badge">"Revoked {locale.date(act.day)} by {act.curator}"</span>
      } else if grant.last_day is some(day) {
        <span class="badge" class.warning={grant.status is :in_force}>
          if grant.status is :expired {
            "Ended {locale.date(day)}"
          } else {
            "Through {locale.date(day)}"
          }
        </span>
      }
    </p>
    <small class="muted">
      "Granted as {grant.granted_as.label()} in numbering {grant.serial}, on {locale.date(grant.granted.day)}, by {grant.granted.curator}"
    </small>
  </div>
}
