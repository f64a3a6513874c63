.junction-dialog { width: 36rem }
