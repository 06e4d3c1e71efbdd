@import "stet/look";

@palette { color: #f5b819; gray: neutral }

/* The parade is at night, so the screen is always dark. Paper stays light. */
@media screen {
  :root, :root .dark {
    --background: #150d26;
    --card: #1f1535;
    --popover: #271b42;
    --muted: #2c2048;
    --accent: #362858;
    --secondary: #2c2048;
    --border: #392b59;
    --input: #8173a3;
    --muted-foreground: #b9aed0;
  }
}

:root { --radius: 0.6rem; --font-size: 0.9375rem }

.costume-gold { --costume: #ffc933 }
.costume-green { --costume: #2fd27a }
.costume-blue { --costume: #45a8ff }
.costume-white { --costume: #f6f1ff }
.costume-pink { --costume: #ff6ec0 }
.costume-red { --costume: #ff4f3a }

.app { display: grid; grid-template-rows: auto minmax(0, 1fr); height: 100dvh }
