fn main() { Console.print("The miller's daughter got the crown.") }
