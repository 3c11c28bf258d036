// Sets the scene for the tests in end_to_end/, which run the real main on a simulated machine.
import server/scenarios { write_file }

// The A1s are a sure pair, spring A2 and wheel B1 are borderline, and the rest suit nothing.
pub const small_batch = """
  kind,position,actual
  spring,A1,100.00
  spring,A2,101.00
  spring,A3,104.00
  wheel,A1,100.00
  wheel,B1,101.12
  wheel,B2,102.00
  """

// Runs `scene` on a machine that has the tool, batch.csv and, if there's a record, record.csv.
pub fn with_files(batch: Str = small_batch, record: Str? = none, scene: fn()) {
  scenarios.run(main, autostart: false, files: [("batch.csv", batch)], () => {
    if record is some(text) { write_file("record.csv", text) }
    scene()
  })
}
