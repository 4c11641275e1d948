.month-picker { display: flex; align-items: center }
p { margin: 0; display: grid; min-width: 9rem; line-height: 1.25; text-align: center }
