test "any plan reads back from its link" (plan: Plan) {
  expect json.try_decode<Plan>(json.encode(plan)) == plan
}
