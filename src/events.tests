test "each kind of event is read" {
  expect parse(`{"visit":"a","seq":1,"ms":7,"type":"search","text":"Bills"}`)
    == Event { visit: "a", sequence: 1, ms: 7, action: :search(Typed { text: "Bills" }) }
  expect parse(`{"visit":"a","seq":2,"ms":8,"type":"click","path":"/p","title":"P"}`).action
    == :click(Page { path: "/p", title: "P" })
  expect parse(`{"type":"return","visit":"a","seq":3,"ms":9}`).action == :quick_return
}

test "an event that's incomplete or out of range is refused" {
  line = each(
    `search bills`,
    `{"visit":"","seq":1,"ms":0,"type":"return"}`,
    `{"visit":"a","seq":0,"ms":0,"type":"return"}`,
    `{"visit":"a","seq":1001,"ms":0,"type":"return"}`,
    `{"visit":"a","seq":1,"ms":-1,"type":"return"}`,
    `{"visit":"a","seq":1,"ms":0,"type":"scroll"}`,
    `{"visit":"a","seq":1,"ms":0,"type":"click","path":"/p"}`,
  )
  expect parse(line) fails json.Error { .. }
}

// `status` shows the reason, so it mustn't give away what one reader typed.
test "the reason for a refusal doesn't quote the event" {
  line = each(
    "secret",
    `{"visit":"a","seq":"secret","ms":0,"type":"return"}`,
    `{"visit":"a","seq":1,"ms":0,"type":"secret"}`,
    `{"visit":"a","seq":1,"ms":0,"type":"search","text":"a "secret" b"}`,
    `{"visit":"a","seq":1,"ms":0,"type":"search","text":["secret"]}`,
  )
  _ = parse(line) catch e {
    expect not "{e}".contains("secret")
    return
  }

  panic("it was accepted")
}
