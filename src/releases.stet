// Reading releases. All that's shown comes from the release's own row.
import fields
import server/backend { User }
import ../share/snapshot { Snapshot }
import ./access
import ./state { Release, ReleaseRequest, State }

pub data ShownReason { state: Text, text: Text }

// Who asked for a release and why, and who signed it.
pub data SignOff {
  key number: Int,
  author: Text,
  requested_at: Moment,
  engineer: Text,
  signed_at: Moment,
  note: Text,
  reasons: List<ShownReason>,
}

pub SignOff is fields.Fields

pub data ShownRelease { sign_off: SignOff, design: Snapshot }

export query open(user: User, db: State, id: Text, number: Int) -> ShownRelease {
  claim succeeds == (db.releases.row((id, number)) is not none)
  claim if succeeds {
    db.releases.row((id, number)) is some(saved)
      and result.design == saved.request.design
      and result.sign_off == sign_off(number, saved)
  }

  release = access.release(db, user, id, number)
  ShownRelease { sign_off: sign_off(number, release), design: release.request.design }
}

fn sign_off(number: Int, release: Release) -> SignOff {
  SignOff {
    number,
    author: release.request.author,
    requested_at: release.request.at,
    engineer: release.engineer,
    signed_at: release.at,
    note: release.request.note,
    reasons: reasons_of(release.request),
  }
}

pub fn reasons_of(request: ReleaseRequest) -> List<ShownReason> {
  outline = request.design.outline
  request.reasons.map(it => ShownReason { state: outline.name_of(it.state), text: it.text })
}
