# navstack
Navigation state for Stet programs: a stack of screens for each tab, modal flows above them, tickets for results, and leave guards that can be answered later.
