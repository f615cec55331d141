textarea { min-height: 8rem; max-height: 40dvh; font-family: ui-monospace, Menlo, Consolas, monospace }
