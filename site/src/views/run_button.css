button { min-height: 42px; font-size: 15px; font-weight: 600 }
