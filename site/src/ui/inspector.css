.subject, .kind, .base { width: 100%; min-width: 0; text-overflow: ellipsis }
.subject { font-weight: 600 }
label, .list { font-size: 0.85rem }
