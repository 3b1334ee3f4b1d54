textarea { width: 100%; max-width: none; min-height: 7rem; max-height: 11rem; font: 0.85rem/1.4 ui-monospace, Menlo, Consolas, "Liberation Mono", monospace; white-space: pre; text-overflow: clip }
.joins { padding-block: 0.5rem }

@media (max-width: 40rem) {
  .picker { grid-template-columns: minmax(0, 1fr) }
}
