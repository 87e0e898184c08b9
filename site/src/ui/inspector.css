.subject { width: 100%; min-width: 0; font-weight: 600; text-overflow: ellipsis }
label { font-size: 0.85rem }
