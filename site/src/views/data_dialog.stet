// The dialog where a network is pasted or corrected, and its pool of codes is set.
import router
import widgets/dialog
import ../example/example { example_draft }
import ../formats/antenna_table
import ../formats/draft { Draft, Reading }
import ../rules/network { has_layers }
import ../rules/plan { Plan }
import ../rules/pool { Pool, has_thousands_comma, highest_code, parse_span, parse_spans }
import ../state/workspace
import ./paste_field { PasteField }

const sample_antennas = "antenna, latitude, longitude, code, bearing, tower\nMill-1, 52.401, -1.531, 17, 0, Mill\nMill-2, 52.401, -1.531, 18, 120, Mill\nNew-1, 52.409, -1.520, , 240, New"
const sample_neighbors = "New-1: Mill-1, Mill-2\nMill-1: Mill-2"

pub view DataDialog(title: Str, start: Draft, on.close) {
  var typed = start
  var keeps_unknown_names = false
  var skips_ownerless = false
  var keeps_changes = true
  var data_at_opening = (workspace.network, workspace.plan.pool)
  var replaces_newer_data = false

  live antennas_text = @typed.antennas
  live neighbors_text = @typed.neighbors
  live reading = draft.read(@antennas_text, @neighbors_text, start.kept, start.layer_order)
  live unknown_names = @reading.list_findings.unknown_names
  live ownerless = @reading.list_findings.ownerless
  live keepable_count = plan_of(@reading, workspace.plan.pool, keeps_changes: true).changes().size

  // A fresh paste starts with no antennas, and its codes are meant to be those on the air.
  live antennas_at_opening = antenna_table.read(start.antennas).antennas
  live recoded_count = if @antennas_at_opening.is_empty() {
    0
  } else {
    @reading.recoded_count(@antennas_at_opening)
  }

  live data_now = (workspace.network, workspace.plan.pool)
  live is_overtaken = @data_now != @data_at_opening
  live is_ready = @reading.is_usable(@keeps_unknown_names, @skips_ownerless)
    and (not @is_overtaken or @replaces_newer_data)
    and @typed.pool() is not none

  // A yes to keeping some names isn't a yes to keeping others.
  task ask_again_about_unknown_names {
    restart on @unknown_names

    @keeps_unknown_names = false
  }

  task ask_again_about_ownerless_lines {
    restart on @ownerless

    @skips_ownerless = false
  }

  task ask_again_about_newer_data {
    restart on @data_now

    @replaces_newer_data = false
  }

  task guard_entries {
    run while @typed != start

    await router.ask_before_leaving("Discard what you've entered?")
  }

  fn submit() {
    if not @is_ready { return }
    pool = @typed.pool() else return
    workspace.load(plan_of(@reading, pool, @keeps_changes))
    on.close()
  }

  action cancel() {
    skip if running

    if @typed == start
        or await dialog.confirm(
          "Discard what you've entered?",
          accept: "Discard",
          decline: "Keep editing",
          is_destructive: true,
        ) {
      await on.close()
    }
  }

  <dialog.AlertDialog class="data-dialog" aria-label={title} on.close={cancel()}>
    <form on.submit={submit()}>
      <h2>{title}</h2>
      <div class="pair">
        <PasteField
          label="Antennas"
          is_first={true}
          placeholder={sample_antennas}
          text={edit @typed.antennas}
          problems={@reading.table_findings.problems}
        >
          "A row for each, from a spreadsheet or a CSV file. Give latitude and longitude, or x and y in meters. Leave a new antenna's code blank. A layer column keeps frequencies apart."
        </PasteField>
        <PasteField
          label="Neighbor lists"
          placeholder={sample_neighbors}
          text={edit @typed.neighbors}
          problems={@reading.list_findings.problems + @ownerless + @unknown_names}
        >
          "Each line has an antenna and then its neighbors. A link needs to be listed at only one of its ends."
        </PasteField>
      </div>
      <PoolFields range={edit @typed.range} reserved={edit @typed.reserved}/>
      <Summary
        reading={@reading}
        pool={@typed.pool()}
        lost_count={workspace.changes.size - @keepable_count}
        recoded_count={@recoded_count}
      />
      if not @unknown_names.is_empty() {
        <label>
          <input type="checkbox" checked={edit @keeps_unknown_names}/>
          "Keep {@unknown_names.size.with_noun("unknown name as an outside antenna", "unknown names as outside antennas")}"
        </label>
      }
      if not @ownerless.is_empty() {
        <label>
          <input type="checkbox" checked={edit @skips_ownerless}/>
          "Leave out {@ownerless.size.with_noun("line that lacks its antenna", "lines that lack their antenna")}, and any conflicts there"
        </label>
      }
      if @keepable_count > 0 {
        <label>
          <input type="checkbox" checked={edit @keeps_changes}/>
          "Keep {@keepable_count.with_noun("planned change", "planned changes")}"
        </label>
      }
      if @is_overtaken {
        <label class="warning">
          <input type="checkbox" checked={edit @replaces_newer_data}/>
          "Replace the data that another tab has saved since this was opened"
        </label>
      }
      <footer>
        if @typed.antennas.is_blank() and @typed.neighbors.is_blank() {
          <button type="button" class="ghost example" on.click={@typed = example_draft()}>
            "Fill in the example"
          </button>
        }
        <button type="button" on.click={cancel()}>"Cancel"</button>
        <button class="primary" disabled={not @is_ready}>"Use this network"</button>
      </footer>
    </form>
  </dialog.AlertDialog>
}

fn plan_of(reading: Reading, pool: Pool, keeps_changes: Bool) -> Plan {
  var plan = Plan(reading.network, pool)
  if keeps_changes { plan.carry_over(workspace.plan) }
  plan
}

view PoolFields(edit range: Text, edit reserved: Text) {
  live is_range_bad = parse_span(@range) is none
  live is_reserved_bad = parse_spans(@reserved) is none

  <div class="pair">
    <label>
      "Pool of codes"
      <input
        aria-label="Pool of codes"
        autocomplete="off"
        aria-invalid={@is_range_bad}
        value={edit @range}
      />
      if @is_range_bad {
        <small class="danger">"Write one range, within 0-{highest_code}."</small>
      } else {
        <small>"LTE has 0-503, and 5G has 0-1007."</small>
      }
    </label>
    <label>
      "Reserved codes"
      <input
        aria-label="Reserved codes"
        autocomplete="off"
        aria-invalid={@is_reserved_bad}
        value={edit @reserved}
      />
      if has_thousands_comma(@reserved) {
        <small class="danger">
          "Write 1000 without its comma, or put a space after the comma."
        </small>
      } else if @is_reserved_bad {
        <small class="danger">
          "Write codes or ranges with commas between them, as in 0-5, 17."
        </small>
      } else {
        <small>"These are never suggested. Write them as in 0-5, 17."</small>
      }
    </label>
  </div>
}

view Summary(reading: Reading, pool: Pool?, lost_count: Int, recoded_count: Int) {
  antennas = reading.network.antennas

  if antennas.is_empty() { return }

  <div class="summary" role="status">
    <strong>
      "{antennas.size.with_noun("antenna", "antennas")}, "
      "{antennas.count(antenna => antenna.code is none)} with no code, "
      if not reading.network.outside.is_empty() {
        "{reading.network.outside.size.with_noun("outside antenna", "outside antennas")}, "
      }
      "and {reading.network.link_count().with_noun("link", "links")}."
    </strong>
    for caution in reading.cautions(pool) { <span class="warning">{caution}</span> }
    if recoded_count > 0 {
      <span class="warning">
        "{recoded_count.with_noun("code was", "codes were")} edited here, so {if recoded_count == 1 { "it counts" } else { "they count" }} as on the air and won't be exported. To plan a change, use Assign."
      </span>
    }
    if lost_count > 0 {
      <span class="warning">
        "{lost_count.with_noun("planned change", "planned changes")} will be dropped, for antennas that "
        if has_layers(antennas) and has_layers(workspace.network.antennas) {
          "are gone, have been recoded or have moved to another layer."
        } else {
          "are gone or have been recoded."
        }
      </span>
    }
  </div>
}
