import ./calendar { last_recorded_day }

test "saving a record without touching it changes nothing" (any_service: Service) {
  service = Service { ..any_service, vessel: "MT Example" }
  expect ServiceDraft.of(service).service(service.id, last_recorded_day) == service
}
