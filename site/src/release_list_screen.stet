// The tab that lists a sequence's releases.
import locale
import extra/data_table
import ../../src/account
import ../../src/releases { SignOff }
import ../../src/requests
import ./opened_release_screens { Remarks }
import ./sequence_layout { SequenceLayout }

view ReleaseListScreen(id: Text) at "/sequences/{id}/releases" in SequenceLayout {
  live me = await Server.account.me()
  live listed = await Server.releases.list(id)
  live pending = await Server.requests.pending(id)

  if @pending is some(request) {
    <div class="card row">
      <span>"{request.author} has requested a release."</span>
      <a class="button primary end" href="/sequences/{id}/releases/request/{request.revision}">
        "Open the request"
      </a>
    </div>
  } else if @me.may_design {
    <div class="row">
      <a class="button primary" href="/sequences/{id}/releases/request">"Request a release"</a>
    </div>
  }

  if @listed.is_empty() {
    <div class="empty">
      <h2>"No releases yet"</h2>
      <p>
        "A release is a numbered copy of the design, which an engineer has signed. It never changes."
      </p>
    </div>
  } else {
    <ReleaseTable id={id} listed={@listed}/>
  }
}

view ReleaseTable(id: Text, listed: List<SignOff>) {
  live columns = [
    data_table.column("release", "Release", has_data: false),
    data_table.column("note", "Note and reasons", sortable: false, cell_class: "wrap"),
    data_table.column("author", "Requested by", sortable: false),
    data_table.column("engineer", "Signed by", sortable: false),
    data_table.column("changes", "Changes", has_data: false),
  ]
  live table = data_table.table(listed, it => "{it.number}", @columns)

  <data_table.Table table={@table} label="Releases">
    view cell(it, field) {
      match field {
        "release" => <a href="/sequences/{id}/release/{it.number}/grid">"Release {it.number}"</a>
        "note" => <Remarks note={it.note} reasons={it.reasons}/>
        "author" => <Signature name={it.author} at={it.requested_at}/>
        "engineer" => <Signature name={it.engineer} at={it.signed_at}/>
        else => <a
          href="/sequences/{id}/releases/changes?from={it.number}"
          aria-label="Compare release {it.number}"
        >
          "Compare"
        </a>
      }
    }
  </data_table.Table>
  <data_table.Footer table={@table}/>
}

view Signature(name: Text, at: Moment) {
  <div class="signature"><div>{name}</div><small class="muted">{locale.date_time(at)}</small></div>
}
