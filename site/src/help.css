.help { width: 36rem }
.help p, .help ul { margin-block: 0.75rem }
