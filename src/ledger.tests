// A fake for other modules' tests, which saves every record unless it's told another answer.
pub data WillingDisk {}

pub WillingDisk is Records {
  fn save(self, _record: Record) -> Records.save { :saved }
}
