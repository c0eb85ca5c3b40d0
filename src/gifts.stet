// A gift of credit, and the donor's terms for spending it.
import time { Date }
import ./money { Cents }
import ./names { Pattern }

pub data Gift {
  amount: Cents,
  starts: Date,
  expires: Date,           // The last day on which it's good.
  purpose: List<Pattern>,  // It covers a service that matches any of these.
} where starts <= expires
