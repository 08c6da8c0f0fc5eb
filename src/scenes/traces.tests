// Uploading, listing and deleting traces.
import keys { KeyChecks }
import server/scenarios { anonymous }
import /src/main { with_server }
import /src/samples { sample_postings }
import ./helpers { database_keys, sign_up, upload }

with scenarios
with Keys, KeyChecks = database_keys()

test "an engineer uploads, lists and deletes traces" {
  with_server(() => {
    ann = sign_up("ann")
    expect upload(anonymous(), "net").status() == 401
    (net, block) = (upload(ann, "net"), upload(ann, "block", []))
    expect net.status() == 201 and net.int_at("posting_count") == 5
    expect block.int_at("posting_count") == 0
    expect ann.get("/traces").text_at("items.0.device") == "block"

    path = "/traces/{net.int_at("id")}"
    expect ann.get(path).body == net.body
    expect ann.delete(path).status() == 204
    expect ann.get(path).status() == 404 and ann.delete(path).status() == 404
    expect ann.get("/traces").int_at("items.size") == 1
  })
}

test "a trace with a bad posting or a repeated name is refused whole" {
  with_server(() => {
    ann = sign_up("ann")
    repeated = upload(ann, "net", sample_postings + [sample_postings[1]])
    expect repeated.status() == 400 and repeated.contains("postings[5]")

    early = `{"name":"t","device":"d","postings":[{"name":"a","vector":1,"at_ns":-1}]}`
    expect ann.post("/traces", early).status() == 400
    expect ann.get("/traces").int_at("items.size") == 0
  })
}

test "an upload that's sent again under its idempotency key is saved once" {
  with_server(() => {
    ann = sign_up("ann").with_header("idempotency-key", "build 7")
    _ = simulate(only: [:lost_reply], () => upload(ann, "net"))
    expect upload(ann, "net").status() == 201
    expect ann.get("/traces").int_at("items.size") == 1
  })
}
