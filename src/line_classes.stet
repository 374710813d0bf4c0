// Staff keep each line class's limits, and anyone who's signed in may read them.
import server/db { Tx }
import server/http { SignedIn, Staff }
import server/verbs { Verbs }
import ./access
import ./fleet { ClassName }
import ./payload { Limits }
import ./replies { bad_field }

pub fn add_routes(edit router: http.Router<Text>) {
  router.query("GET /line-classes", list_classes)

  // This rewrites every wagon.
  router.with(http.Options { time_limit: 10m, cpu: 60s }, group => {
    group.change("PUT /line-classes/:name", put_class)
  })
}

fn list_classes(_: SignedIn<Text>, edit tx: Tx) -> Map<Text, Limits> {
  Map.of(fleet.line_classes(edit tx), class => (copy class.name, class.limits))
}

fn put_class(staff: Staff<Text>, edit tx: Tx, name: Str, limits: Limits) {
  key = ClassName.of(name) else fail bad_field("name", "must be 1 to 16 small letters or digits")
  fleet.save_class(edit tx, access.lock_fleet(staff, edit tx), key, limits)
}
