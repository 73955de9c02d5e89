test "loose words are separate clauses, unless they're typed without a space" {
  expect Query { words: "Lubricate & O-ring", phrases: ["Main  gear"] }.clauses()
    == [:phrase(["lubricate"]), :phrase(["o", "ring"]), :phrase(["main", "gear"])]
}

test "a query that asks for nothing, or for too much, is refused" {
  expect Query { words: "a ".repeat(64) }.clauses() succeeds

  query = each(
    Query {},
    Query { words: "?!" },
    Query { words: "gear", phrases: ["--"] },
    Query { words: "a ".repeat(63), phrases: ["main gear"] },
    Query { near: [Nearby { words: "pump", within: 3 }] },
    Query { near: [Nearby { words: "pump seal PUMP", within: 3 }] },
    Query { near: [Nearby { words: "fuel pump seal", within: 1 }] },
    Query { parts: ["O-ring"] },
    Query { parts: ["MS 20995"] },
    Query { parts: ["AN3-4A AN3-5A"] },
    Query { parts: ["AN3-4A/AN3-5A"] },
    Query { parts: ["AN4-5¹"] },
  )
  expect query.clauses() fails Refusal { code: :bad_request, .. }
}
