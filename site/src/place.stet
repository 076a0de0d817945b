// Which screen is showing. It's kept after the address's #, so the page needs no server's help.
import router

pub type Screen = desk | corrections | notices | shelf | patterns | buyers | settings

pub live screen = Screen.from_name(router.fragment().cut('/').0) else Screen.desk

// What's open on that screen, such as the 3 in "#corrections/3".
pub live item: Text? = router.fragment().cut('/').1
