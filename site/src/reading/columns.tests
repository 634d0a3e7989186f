expect reassigned([:code, :shelf, :quantity], 0, :shelf) == [:shelf, :ignored, :quantity]

test "chosen columns outlast an edit, but not another sheet" {
  paste = Paste { text: "A1,BOLT,5", roles: [:shelf, :code, :quantity] }
  expect paste.retyped("A1,BOLT,6", :count).roles == paste.roles
  expect paste.retyped("Code,Shelf,Count\nBOLT,A1,6", :count).roles is none
}
