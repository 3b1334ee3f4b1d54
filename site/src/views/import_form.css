textarea { width: 100%; max-width: none; min-height: 7rem; max-height: 11rem; font: 0.85rem/1.4 ui-monospace, Menlo, Consolas, "Liberation Mono", monospace; white-space: pre }
.joins { padding-block: 0.5rem }
