// The route that says what a repatch would do. package.stet lets only this module discard a change.
import server/http { Request, Response }
import server/verbs { Verbs }
import ./access { Patcher }
import ./conflict
import ./repatch { Repatch }
import ./state { database }
import ./plan

pub fn add_routes(edit router: http.Router<Text>) {
  router.with(repatch.options, group => group.write("POST /repatch/preview", preview))
}

// A dry run meets the same rules and quotas as a real change, but not the store's tests for room on
// the disk and in memory. Unlike `write`, `change` takes no notice of an idempotency key.
fn preview(patcher: Patcher, asked: Repatch) -> Response {
  claim before plan.apply(_, _, planned, groups) {
    asked.is_planned_by(planned) and groups == asked.place
  }

  claim if succeeds and asked.to_plan().1 is [_, ..] {
    conflict.is_refusal_reply(result, asked.to_plan().1)
  }

  asked.with_plan(steps => {
    database.change(patcher.caller, (current, tx) => {
      claim tx.saves_nothing()
      claim if succeeds {
        last plan.apply returned named and conflict.reports(result, named, 200)
      }

      tx.dry_run()
      asked.carry_out(edit current, tx, steps)
    })
  })
}
