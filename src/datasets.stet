// The routes for datasets. A steward uploads one, and its records never change after that.
import error
import json { Json }
import server/http { Created, Reply, Request, Response, SignedIn, Staff }
import server/verbs { Verbs }
import ./access
import ./paging { Listing, PageSize }
import ./records { Label, Records, Student }
import ./state { database, Dataset, State }

pub fn add_routes(edit router: http.Router<Text>) {
  router.with(http.Options { max_body: 16 << 20, memory: 1 << 30, cpu: 10s }, group => {
    group.write("POST /datasets", upload)
  })

  router.read("GET /datasets", list)
  router.write("PUT /datasets/:id/steward", hand_over)
}

pub data DatasetView is Json { id: Text, name: Text, steward: Text, attributes: List<Label> }

fn view(id: Str, dataset: Dataset) -> DatasetView {
  DatasetView { id, name: dataset.name, steward: dataset.steward, attributes: dataset.attributes }
}

type Attributes = List<Label> where it.size <= 100, "can't be more than 100"
data NewDataset is Json { name: Label, attributes: Attributes, students: List<Student> }

fn upload(caller: SignedIn<Text>, request: Request, body: http.Later<NewDataset>) -> Response {
  // This is tested first as well, so that a stranger's large body is never parsed.
  access.viewer_for(database.state(), caller.id).permit(:keep_data)
  NewDataset { name, attributes, students } = body.read()
  records = Frozen.of(Records(attributes, students))
  database.write(request, caller, (state, tx) => {
    access.viewer_for(state, tx.user_id).permit(:keep_data)
    id = tx.new_id()
    dataset = Dataset { name, steward: tx.user_id, attributes: records.attributes }
    state.add_dataset(id, dataset, records)
    Created(view(id, dataset)).respond()
  })
}

pub data Wanted is http.Query { from: Text = "", limit: PageSize = 50 }

fn list(caller: SignedIn<Text>, request: Request, wanted: Wanted) -> Listing<DatasetView> {
  database.read(request, state => listing(state, caller.id, wanted))
}

pub fn listing(state: State, member: Str, wanted: Wanted) -> Listing<DatasetView> {
  access.viewer_for(state, member).permit(:see_office_work)
  page = state.datasets.all().page(wanted.from, wanted.limit, (id, dataset) => view(id, dataset))
  Listing { items: page.items, next: page.next }
}

data NewSteward is Json { steward: Text }

// Without this, a dataset's tables could never be signed once its steward had left.
fn hand_over(admin: Staff<Text>, request: Request, id: Str, new: NewSteward) -> Response {
  database.write(request, admin, (state, tx) => {
    var dataset = error.found(state.datasets.get(id))
    error.check(access.viewer_for(state, new.steward).may(:keep_data), "that isn't a steward's id")
    tx.withhold_stored_responses(dataset.steward)  // A repeated write mustn't show them its tables.
    dataset.steward = new.steward
    state.datasets.put(id, dataset)
    http.json_of(200, view(id, dataset))
  })
}
