.need { line-height: 1.2; white-space: normal; }
