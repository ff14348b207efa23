// The state of the interface. The rules of breeding are in breeder.stet.
import ./breeder { Breeder }

pub data App {
  breeder: Breeder,
  // Which part of the sample text is showing.
  page: Size = 0,
}

pub fn App.new(seed: u64) -> App { App { breeder: Breeder.new(seed) } }
