// The `preview` command, which prints a day's notices without sending or recording them.
import ./input_files { Inputs, read_notices }

pub fn run(inputs: Inputs) {
  claim never uses network
  claim never uses files except [files.read]

  for notice in read_notices(inputs) {
    Console.print(notice.printout(inputs.day, inputs.union_name))
  }
}
