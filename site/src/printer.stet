// Printing. A test can't see the browser's print dialog open, so it puts a fake in this port's
// place.

pub port Printer {
  print_page()
}

pub data BrowserPrinter {}

pub BrowserPrinter is Printer {
  fn print_page(self) {
    // No test runs this provider, so the last step to the browser is proved.
    claim Window.print.calls.size == 1

    Window.print()
  }
}
