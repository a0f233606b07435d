//! The catalog: a tab-separated file, in which an empty cell means "not known".

use stet_adfit::{Product, Value};

const HEADER: &str = "sku\tname\tbrand\tstock\tdiscount\tships_free";

pub struct Item {
    /// As the catalog spells it, with any leading zeros.
    pub sku: String,
    pub seed: u64,
    pub product: Product,
}

pub fn parse(text: &str) -> Result<Vec<Item>, String> {
    let mut lines = text.lines();
    if lines.next() != Some(HEADER) {
        return Err(format!("the first line has to be {HEADER:?}"));
    }

    (2..)
        .zip(lines)
        .filter(|(_, line)| !line.is_empty())
        .map(|(number, line)| parse_item(line).map_err(|why| format!("line {number}: {why}")))
        .collect()
}

fn parse_item(line: &str) -> Result<Item, String> {
    let cells: Vec<&str> = line.split('\t').collect();
    if cells.len() != HEADER.split('\t').count() {
        return Err("expected a cell for each column".into());
    }

    let sku = cells[0].to_string();
    let seed = sku.parse().map_err(|_| "bad sku")?;
    let details = HEADER
        .split('\t')
        .zip(cells)
        .skip(1)
        .filter(|(_, cell)| !cell.is_empty())
        .map(|(column, cell)| match parse_value(column, cell) {
            Some(value) => Ok((column.to_string(), value)),
            None => Err(format!("bad {column}")),
        })
        .collect::<Result<_, _>>()?;

    Ok(Item {
        sku,
        seed,
        product: Product { details },
    })
}

fn parse_value(column: &str, cell: &str) -> Option<Value> {
    match column {
        "stock" | "discount" => cell.parse().ok().map(Value::Number),
        "ships_free" => cell.parse().ok().map(Value::Flag),
        _ => Some(Value::Text(cell.into())),
    }
}

#[test]
fn a_bad_row_is_named() {
    let problem = |row| parse(&format!("{HEADER}\n\n{row}")).err().unwrap();
    assert_eq!(problem("1\tMug"), "line 3: expected a cell for each column");
    assert_eq!(problem("\tMug\t\t\t\t"), "line 3: bad sku");
    assert_eq!(problem("1\tMug\t\t\t\tyes"), "line 3: bad ships_free");
    assert!(parse("sku,name").is_err());
}
