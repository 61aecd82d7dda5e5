.sharing textarea { flex: 1 1 100%; max-width: none; min-height: 0; word-break: break-all }
