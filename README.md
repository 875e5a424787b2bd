# Order of Play Runner
A worker that runs a tennis tournament's day. example/day.json shows an order of play.
