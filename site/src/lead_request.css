.lead-request { flex-wrap: wrap; align-items: center }
p { flex: 1 1 20rem }
